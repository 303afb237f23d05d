
819778624 4030 22 2 2600
