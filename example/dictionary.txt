# FORM | MEANING
'i | his, her
'n | is ...ing (short for yn)
'r | the
a | and
ac | and
aeth | went
afal | apple
afon | river
am | for, about
ar | on
at | to, towards
bach | small
ban | peak
Bangor | Bangor
bara | bread
bore | morning
brifo | to hurt
bwyta | to eat
byw | to live
Caerdydd | Cardiff
cath | cat
caws | cheese
cerdded | to walk
ci | dog
coch | red
coeden | tree
cysgu | to sleep
dan | under
dant | tooth
deintydd | dentist
dim | not, nothing
dw | am
dŵr | water
ei | his, her
fan | van
fy | my
gardd | garden
glaw | rain
gweld | to see
gyda | with
hapus | happy
heddiw | today
hi | she
hoffi | to like
i | to, for
i | I, me
llaw | hand
mae | is
mam-gu | grandmother
man | place
mawr | big
mynd | to go
nant | stream
oer | cold
ond | but
pont | bridge
prynu | to buy
roedd | was
tad | father
tan | until
tân | fire
trên | train
tŷ | house
wrth | by, near
y | the
ym | in
yn | in
yn | is ...ing
yng | in
yr | the
