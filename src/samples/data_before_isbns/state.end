
378698951 6597 17 2 3658
