# Yusuf's mother will travel first, with Samir. Leila takes over the case.
split,C500,P105,P103
applicant,P102

# Agnès and Inès have found Thérèse.
reunite,C200,C300
