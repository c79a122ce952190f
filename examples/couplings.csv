name,stiffness,rated_torque,input_inertia,output_inertia
Flex-40,700,400,0.05,0.012
Flex-65,1300,650,0.07,0.018
Flex-90,2300,900,0.09,0.024
Disc-120,9000,1200,0.04,0.01
