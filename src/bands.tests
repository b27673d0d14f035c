pub fn bands_of(text: Str) -> Bands { Bands.read(text) else panic("the bands are valid") }

fn labels_of(text: Str) -> List<Text> {
  bands = bands_of(text)
  List.filled_by(bands.count(), band => bands.label(band))
}

test "a cut belongs to the band above it" {
  bands = bands_of("50,90")
  priorities: List<Priority> = [i32.min_value(), 49, 50, 89, 90, i32.max_value()]
  expect priorities.map(priority => bands.band_of(priority)) == [0, 0, 1, 1, 2, 2]
  expect priorities.all(priority => Bands.undivided().band_of(priority) == 0)
}

test "a band is labeled by the priorities that it holds" {
  expect labels_of("50,90") == ["<50", "50..89", ">=90"]
  expect labels_of("-3,-2,0") == ["<-3", "-3..-3", "-2..-1", ">=0"]
  expect labels_of("-2147483648,2147483647")
    == ["<-2147483648", "-2147483648..2147483646", ">=2147483647"]
}

test "only one or more priorities in strictly ascending order are bands" {
  text = each("", ",", "5,", ",5", "1,,2", "5,5", "9,5", "1,9,5", "1, 2", "x", "1.5", "2147483648")
  expect Bands.read(text) is none
}
