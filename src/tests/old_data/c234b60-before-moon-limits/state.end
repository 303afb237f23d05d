
2425256012 2615 14 2 2033
