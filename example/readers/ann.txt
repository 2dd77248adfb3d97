# Ann's words, as the dictionary has them
'i 'n 'r a ac ar ei fy i y yn yr
bach cath ci cysgu dw gardd hapus hi hoffi mae mawr mynd nant tŷ

# Names
Siân

# Endings
+plural
