
2731796830 22315 15 2 9911
