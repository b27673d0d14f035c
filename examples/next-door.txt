# Urgent jobs pile up at worker 1, while worker 2 has only trivial ones.
workers 2
0 submit outage   to 1 priority 9 work 10
0 submit payroll  to 1 priority 8 work 10
0 submit refunds  to 1 priority 7 work 10
0 submit invoices to 1 priority 6 work 10
0 submit backup   to 1 priority 5 work 10
0 submit sitemap  to 2 priority 2 work 10
0 submit reindex  to 2 priority 1 work 10
0 submit cleanup  to 2 priority 1 work 10
5 change backup priority 9
12 cancel reindex
24 crash 2 for 5
