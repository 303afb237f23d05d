Íé'Eù¨á¿Œr±3ú44Iµ¢`ÑðÖ¾.Þ¼Èø¿&