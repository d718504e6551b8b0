their_part,our_part,relation,ours_blocked_by,theirs_blocked_by,unchecked,details
R16-DD,KB-254-RS,ours_replaces_theirs,,bore | outside | width | load | speed,,
R16-DD,KB-254-Z,near_miss,closure,bore | outside | width | closure | load | speed,,closure: ours is ZZ and theirs is 2RS
R20,KB-317-P,ours_replaces_theirs,,bore | outside | width | load,speed,
R20,KB-317,near_miss,outside,bore | width | load,speed,outside: ours (57.137 to 57.15 mm) isn't within theirs (57.1373 to 57.15 mm)
R24,,no_match,,,,
OS-100,KS-254,equivalent,,,,
"OS-100","KS-254-E","theirs_replaces_ours","temperature","","","temperature: ours (-30 to 100 C) doesn't cover theirs (-40 to 100 C)"
OS-125,KS-317-V,near_miss,pressure,bore | outside | width | pressure,,pressure: at 60 C ours (0.5 bar) is below theirs (~0.517107 bar)
OS-150,KS-381,near_miss,pressure,bore | outside | width | pressure,,pressure: missing from theirs
