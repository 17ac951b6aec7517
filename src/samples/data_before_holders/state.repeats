–±ËXï}<QI3Läã¨Æ‚Í¥gF!‰Ã\Ú^ayvxŸÄ.ƒ¨