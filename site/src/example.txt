Amara
Plan your visit: hours parking map access feeding
Tickets: tickets passes groups gifts
Animals: animals webcams arrivals
Learning: schools teachers camp keeper
Support us: donate volunteer adopt conservation jobs

Ben
Visiting: hours parking map access tickets passes groups
Our animals: animals webcams arrivals feeding adopt
Schools: schools teachers
Events: camp keeper weddings
Get involved: donate volunteer conservation gifts

Chloe
Plan your visit: hours parking map access
Tickets: tickets passes groups gifts weddings
Animals: animals webcams arrivals feeding studbooks conservation
Kids and schools: schools teachers camp keeper
Support us: donate adopt
Work with us: volunteer jobs

Dev
Practical info: hours parking access jobs weddings
Prices: tickets passes groups gifts
At the zoo: animals arrivals feeding map webcams
Education: schools teachers camp
Get involved: donate volunteer adopt conservation keeper

Elif
Plan your visit: hours parking map access feeding
Buy: tickets passes gifts
Groups: groups weddings schools
Animals: animals webcams arrivals studbooks
Learning: teachers camp keeper
Support us: donate volunteer adopt conservation

Femi
Your day out: hours parking map access feeding tickets passes groups gifts
Wildlife: animals webcams arrivals conservation adopt donate
Learning: schools teachers camp keeper studbooks
About us: volunteer jobs weddings

Greta
Getting here: hours parking map access
Tickets: tickets passes groups
Animals: animals webcams arrivals feeding
Education: schools teachers camp
Treats: gifts keeper adopt weddings
Support us: donate volunteer conservation

Hugo
Plan your visit: hours parking map access
Book: tickets passes groups gifts weddings
Discover: animals webcams arrivals feeding teachers
For kids: schools camp keeper
Help out: donate volunteer adopt conservation
About: jobs
