Mam-gu

Mae Mam-gu’n byw ym Mangor, ond mae fy nhad yng Nghaerdydd.
Aeth hi ar y trên i Gaerdydd gyda bara a chaws, a’i hafal yn ei llaw.
Roedd y bore’n oer. ‘Dw i ddim yn hoffi’r glaw,’ meddai hi.
