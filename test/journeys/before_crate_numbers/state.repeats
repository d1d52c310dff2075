bPÿŠ( cä·šŸ¯^L™ÑŽ\!Ñ
Æ® 9_M…ãÖ“ÙK