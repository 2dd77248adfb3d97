Y gath

Mae Siân yn hoffi ei chath. Mae'r gath yn cysgu wrth y tân.
Mae ci mawr yn yr ardd, ond mae'r gath fach yn hapus yn y tŷ.
