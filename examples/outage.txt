# An urgent job is submitted to a worker that's down.
workers 2
0 submit report to 1 priority 3 work 20
5 crash 1 for 100
6 submit alarm to 1 priority 99 work 4
