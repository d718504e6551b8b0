their_part,our_part,relation,remarks
R16-DD,KB-254-RS,ours_replaces_theirs,
R20,KB-317-P,ours_replaces_theirs,speed: not checked
R24,,no_offer,
OS-100,KS-254,equivalent,
OS-125,,no_offer,
OS-150,,no_offer,
