# Atom types for a few small organic molecules.

helper carbonyl = C with (via double O)

rule alkane_c = C and 4 neighbors
rule methyl_c overrides alkane_c = matches alkane_c with (H, H, H)
rule alcohol_c overrides alkane_c = matches alkane_c with (type hydroxyl_o)
rule aromatic_c = C and ring 6 ((C or N) and 2 neighbors(via aromatic any))
rule acid_c = matches carbonyl with (O with (H))

rule carbonyl_o = O with (via double matches carbonyl)
rule hydroxyl_o = O with (H, C)
rule acid_o overrides hydroxyl_o = O with (H, type acid_c)

rule alkane_h = H with (matches alkane_c)
rule aromatic_h = H with (type aromatic_c)
rule hydroxyl_h = H with (type hydroxyl_o)
rule acid_h = H with (type acid_o)
