# A made-up 100 kW tractor. Inertias are in kg m^2, stiffnesses in N m/rad and torque in N m.
engine four-cylinder min_rpm=850 max_rpm=2350 torque=540 orders=2,4,6,8 pulses=900,400,150,60

mass     crank          inertia=0.16
shaft    crankshaft     stiffness=7.5e5 loss_factor=0.04
mass     flywheel       inertia=1.1
coupling coupling
mass     clutch-drum    inertia=0.07
shaft    input-shaft    stiffness=9e4
mass     main-pinions   inertia=0.02
gearbox  main
mass     main-wheels    inertia=0.03
shaft    countershaft   stiffness=2.2e5
mass     range-pinions  inertia=0.01
gearbox  range
mass     range-wheels   inertia=0.03
shaft    pinion-shaft   stiffness=3e5
mass     bevel-pinion   inertia=0.008
mesh     final-drive    ratio=24
mass     carriers       inertia=2.5
shaft    axles          stiffness=6e5 vibratory_limit=1500
mass     wheels         inertia=180
shaft    tires          stiffness=2.4e5
mass     tractor        inertia=3600

gear N   main=neutral range=neutral
gear L1  main=2.4     range=3.8
gear L2  main=1       range=3.8
gear H1  main=2.4     range=1
gear H2  main=1       range=1
gear R   main=-2.1    range=3.8
