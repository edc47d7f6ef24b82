name,bin,lookups
Allen key set,B10-1,17
Anchor bolt M10,D05-1,0
Angle bracket,D18-3,22
Batteries AA,A08-5,10
Batteries AAA,C06-1,4
Bolt cutter,A21-3,22
Broom,B06-3,4
Bubble wrap,F12-1,26
Cable tie 100 mm,C22-4,9
Cable tie 200 mm,B08-4,120
Cable tie 300 mm,E10-1,33
"Carton, large",E23-3,26
"Carton, medium",E07-4,330
"Carton, medium",C14-4,
"Carton, small",B08-3,4
Caster wheel,A03-1,8
Chalk line,C17-5,14
Drill bit 4 mm,F11-2,82
Drill bit 6 mm,B03-4,34
Drill bit 8 mm,F21-4,4
Duct tape,C14-5,5
Dust mask,E07-3,1
Ear plugs,A23-2,4
Epoxy resin,E20-2,1
Extension cord,B10-4,0
Fuse 13 A,C23-1,31
Fuse 5 A,C24-3,0
"Gloves, leather",C11-2,20
"Gloves, nitrile",D20-1,410
"Gloves, nitrile",B15-3,
Grease,B09-4,12
Hacksaw,B11-5,0
Hacksaw blade,A15-2,6
Hammer,C10-5,1
Hard hat,B14-2,1
Hex bolt M4,A02-2,12
Hex bolt M5,B20-1,11
Hex bolt M6,E08-3,84
Hex bolt M8,A17-3,95
Hex bolt M8,D21-2,
Hex nut M4,D07-2,8
Hex nut M5,D02-2,7
Hex nut M6,B21-4,24
Hex nut M8,D07-1,0
Hinge,C08-5,3
Hose clamp,B14-3,2
Insulating tape,A11-5,1
Jigsaw blade,E13-1,9
Knee pads,A14-2,37
Label roll,E06-3,150
Ladder,D21-3,23
Marker pen,E07-3,5
Masking tape,D16-1,27
Nails 50 mm,C21-2,0
O-ring kit,E05-3,15
Packing tape,A06-4,940
Packing tape,F13-4,
Packing tape,B01-2,
Padlock,B01-5,29
Paint brush,A13-4,29
Pallet wrap,E02-2,260
Pliers,E11-5,20
Ratchet strap,D17-4,0
Rope,A23-5,1
Safety glasses,E09-5,20
Sandpaper,A12-1,20
Screwdriver,E01-3,25
Shelf bracket,A03-5,8
Silicone sealant,B10-4,3
Tape measure,D13-1,1
Torch,E12-5,109
Utility knife,D23-4,80
Wall plug,B21-3,37
Washer M6,D14-1,22
Washer M8,B12-2,2
Wood glue,B11-4,27
Wood screw 4 x 30,C18-1,17
Wood screw 4 x 40,A21-3,1
Zip bag,A16-5,9
