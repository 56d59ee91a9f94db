ë6@u2,Ð‚Î4Þ•xƒMKE‘boÒšb¼À(®’Î¿Õ=yd