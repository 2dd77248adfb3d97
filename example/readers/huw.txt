# Huw's words, as the dictionary has them
'i 'n 'r a ac am ar at ei fy gyda i ond y ym yn yng yr
aeth Bangor bara bore brifo byw Caerdydd caws dant deintydd dim dw dŵr
glaw hi mae mam-gu mynd oer prynu roedd tad trên
