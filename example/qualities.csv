source,quality,stance
column,type,different
column,attack,good
column,health,good
column,delay,bad
column,art,ignored
keyword,Haste,good
keyword,Fragile,bad
keyword,Armor,good
keyword,Flying,good
keyword,Undead,different
