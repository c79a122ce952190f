name,stiffness,rated_torque,input_inertia,output_inertia,loss_factor,vibratory_limit
Flex-40,700,400,0.05,0.012,0.18,100
Flex-65,1300,650,0.07,0.018,0.18,160
Flex-90,2300,900,0.09,0.024,0.18,225
Disc-120,9000,1200,0.04,0.01,0.05,300
