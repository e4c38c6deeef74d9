{"moves":[
"welcome","turn_over",{"ask":"stairs"},{"fit":"fell_boots"},
"welcome","welcome","turn_over",{"ask":"cycling"},{"fit":"wellingtons"},"lock_up",
"welcome","turn_over",{"ask":"dancing"},{"fit":"lace_ups"},
"welcome","turn_over",{"ask":"walking"},{"fit":"loafers"},"lock_up",
"welcome","turn_over",{"ask":"kneeling"},{"fit":"oxfords"},
"welcome","turn_over",{"ask":"stairs"},{"fit":"satin_straps"},
"welcome","turn_over",{"ask":"waiting"},{"fit":"garden_boots"},"lock_up",
"welcome","turn_over",{"ask":"stairs"},{"fit":"runners"},
"welcome","turn_over",{"ask":"wading"},{"fit":"wellingtons"},
"welcome","turn_over",{"ask":"kneeling"},{"fit":"galoshes"},"lock_up",
"welcome","turn_over",{"ask":"walking"},{"fit":"oxfords"},
"welcome","turn_over",{"ask":"dancing"},{"fit":"satin_straps"},
"welcome","turn_over",{"ask":"kneeling"},{"fit":"crepe_soles"},"lock_up",
"welcome","turn_over",{"ask":"cycling"},{"fit":"runners"},
"welcome","turn_over",{"ask":"waiting"},{"fit":"wellingtons"},
"welcome","turn_over",{"ask":"stairs"},{"fit":"sea_boots"},"lock_up",
"welcome","turn_over",{"ask":"stairs"},{"fit":"crepe_soles"},"lock_up",
"welcome","turn_over",{"ask":"waiting"},{"fit":"sea_boots"},"lock_up"
]}
