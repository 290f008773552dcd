# The house roster. Each line is a name, a colon and a rule, as in any entry form.
Two-Step Tessa: swap diagonals
Hotfoot Harris: lift the hottest
Parasol Pete: step closer unless shaded; swap diagonals if held above 2
Fair Play Freda: lean if leaned on; step closer; lift the hottest
Trusting Tom: lean if touching; step closer; lift the hottest
Old Grudge: lean if touching and falls below 1; step closer; lift the hottest
Slippery Sid: step aside if leaned on; step closer; swap diagonals if held above 1
Brutus: step aside if leaned on and heat above 44; lean if touching; step closer; lift the hottest
