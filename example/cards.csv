name,type,cost,attack,health,delay,keywords,art
Ember Pup,Unit,R,1,1,0,Haste,final
Cinder Imp,Unit,R,1,1,0,,sketch
Ash Rat,Unit,R,1,1,0,Fragile,sketch
Hill Raider,Unit,1R,2,2,0,,final
Forge Guard,Unit,RR,2,2,0,,final
Border Scout,Unit,1(R/G),2,2,0,Haste,final
Grove Bear,Unit,1G,2,2,0,,final
Moss Bear,Unit,1G,2,2,0,,sketch
Thorn Boar,Unit,1G,3,1,0,,final
Old Tortoise,Unit,2G,1,4,1,Armor 1,final
Iron Tortoise,Unit,3,1,4,1,Armor 2,final
Ridge Ogre,Unit,2R,3,3,0,,final
Sleepy Ogre,Unit,2R,3,3,1,,sketch
Cave Troll,Unit,2RR,3,4,1,,sketch
Marsh Stalker,Unit,(R/G)(G/B),3,2,0,,final
Bog Stalker,Unit,G(R/B),3,2,0,,sketch
Dusk Bat,Unit,1B,1,1,0,Flying,final
Night Owl,Unit,(2/B),1,1,0,Flying,final
Bone Heap,Unit,2B,2,2,0,"Undead, Fragile",sketch
Barrow Wight,Unit,2B,3,2,0,Undead,final
Sky Drake,Unit,3RR,4,4,0,"Flying, Haste",final
Elder Drake,Unit,4RR,5,4,1,Flying,sketch
Spark,Spell,R,2,,0,,final
Slow Fuse,Spell,R,3,,2,,final
Flame Lash,Spell,1R,2,,0,,sketch
Fireball,Spell,1R,3,,0,,final
Meteor,Spell,3RR,3,,1,,sketch
Mend,Spell,G,,3,0,,final
Poultice,Spell,G,,3,0,,sketch
Rusty Sword,Gear,2,1,0,0,Fragile,sketch
Short Sword,Gear,2,1,0,0,,final
Buckler,Gear,1,0,1,0,Armor 1,final
