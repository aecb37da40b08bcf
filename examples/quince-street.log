house 12 Quince Street
floors 6
18:40 Mrs Okafor: lights 1A for onions
18:52 Mrs Okafor: opens 1A
18:53 the postman: smells onions on 1
18:55 Mr Bell: smells onions on 2
18:58 Little Dora: smells onions on 3
19:01 Mr Bell: shuts stairs 4
19:03 Mrs Okafor: shuts 1A
19:10 Mrs Okafor: turns off 1A
19:15 Dr Lindqvist: lights 6A for cabbage
19:20 Mr Bell: lights 2B for toast
19:24 Mr Bell: opens 2B
19:25 Mr Bell: turns off 2B
19:27 Little Dora: smells toast on 3
19:42 Madame Zhu: smells onions on 5
19:43 the Ferreira twins: smells onions on 4
19:44 Dr Lindqvist: smells onions on 6
19:50 Madame Zhu: smells plum jam on 5
19:55 Dr Lindqvist: turns off 6A
