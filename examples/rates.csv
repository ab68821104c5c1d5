pool_size,false_negative,false_positive
1,0.5%,0.2%
4,1%,0.2%
8,1.5%,0.3%
12,2.5%,0.3%
16,4%,0.4%
24,8%,0.5%
32,15%,0.5%
