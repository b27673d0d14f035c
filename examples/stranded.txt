# Worker 2 crashes just as an urgent job is handed over to it.
workers 2
0 submit report to 1 priority 3 work 10
1 submit alarm to 1 priority 99 work 4
3 crash 2 for 1000
