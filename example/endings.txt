# NAME | FROM>TO ..., where FROM is the last letters of the dictionary's form

plural | >au >iau >on >ion >i >ydd >oedd >od >ed >iaid
plural | en> yn>
plural | ci>cŵn tŷ>tai tân>tanau trên>trenau gardd>gerddi dant>dannedd nant>nentydd llaw>dwylo

# A verb loses any -u, -o, -i, -a, -ed or -eg before its ending, and gweld loses its d.
past   | >ais   u>ais   o>ais   i>ais   a>ais   ed>ais   eg>ais   ld>lais
past   | >aist  u>aist  o>aist  i>aist  a>aist  ed>aist  eg>aist  ld>laist
past   | >odd   u>odd   o>odd   i>odd   a>odd   ed>odd   eg>odd   ld>lodd
past   | >on    u>on    o>on    i>on    a>on    ed>on    eg>on    ld>lon
past   | >och   u>och   o>och   i>och   a>och   ed>och   eg>och   ld>loch
