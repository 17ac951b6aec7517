4£ö¹XÛÄ´„¾áŒNÃ+häÊ6D«gCm%‘ø	3ÖAþ%