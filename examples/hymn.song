# Evening Hymn
(verses 3)

{1. Intro}
A "Day is done" "Stars appear" "Morning comes"
{2-last. Refrain "Keep us still" "Wake us now"}
{last. Amen "Amen"}
