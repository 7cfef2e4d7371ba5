# Each row reads as a sentence: P101 is spouse of P102.
P101,spouse,P102
P101,parent,P103
P102,parent,P103
P101,parent,P104
P102,parent,P104
P105,parent,P101

# Désiré's father has died. He and Agnès are the children of Thérèse.
P201,parent,~Jean Mulenzi
~Jean Mulenzi,parent,P202
P201,guardian,P202
P201,parent,P301
P301,parent,P302

P401,guardian,P402
