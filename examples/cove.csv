mooring,x,y,depth,chain,chain_weight,rope,rope_weight,boat,length,beam,height,draft
A1,0,0,3.2,20,11,4,0.03,Tern,8.2,2.8,1.3,1.3
A2,66,6,3.6,22,14,8,0.03,Petrel,9.5,3.1,1.4,1.5
A3,136,-2,3.9,22,14,3,0.03,Dunlin,6.7,2.4,1,0.9
A4,203,6,4.4,24,12,2,0.05,Albatross,19.5,4.4,1.6,2.1
B1,-14,72,3.8,18,4.5,6,0.03,Gannet,10.4,3.4,1.6,1.7
B2,58,82,4.5,24,14,4,0.03,Kittiwake,7.6,2.6,1.1,1.2
B3,126,70,4.8,24,14,9,0.03,Shearwater,8.8,3,1.3,1.4
B4,198,70,5.2,24,6,2,0.03,Puffin,7.3,2.5,1.2,1
C1,24,138,5.9,6,14,2.5,0.03,Skua,5.5,2.1,0.8,0.5
C2,110,160,5.5,26,20,4,0.05,Fulmar,11.9,3.7,1.6,1.9
C3,214,166,4.9,28,26,3,0.05,Sandpiper,4.3,1.8,0.6,0.3
