# NAME | FROM>TO ... | the words that call for these changes in the next word

soft     | p>b t>d c>g b>f d>dd g> m>f ll>l rh>r | am ar at dan dros drwy gan heb hyd i o wrth
soft     | p>b t>d c>g b>f d>dd g> m>f ll>l rh>r | dy d 'th ei 'i 'w dau ddau dwy ddwy neu dyma dyna hen
soft     | p>b t>d c>g b>f d>dd g> m>f ll>l rh>r | rhy pan mi fe

# After these, ll and rh stay as they are.
soft     | p>b t>d c>g b>f d>dd g> m>f           | y 'r yr un yn 'n mor

nasal    | p>mh t>nh c>ngh b>m d>n g>ng          | fy 'm yn ym yng
aspirate | p>ph t>th c>ch                        | a â gyda tua ei 'i 'w tri chwe na
prefix   | >h                                    | ei 'i ein 'n eu 'u 'w
