
1895968259 22850 33 2 5656
