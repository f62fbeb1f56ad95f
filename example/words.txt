ant
ants
are
art
arts
ate
ear
earn
earns
ears
east
eat
eats
era
nest
net
nets
near
neat
not
note
notes
oar
oat
oats
one
ore
rain
ran
rat
rate
rates
rest
rose
sat
sea
seat
set
snore
son
star
stare
stone
store
tar
tea
tear
ten
toe
ton
tone
