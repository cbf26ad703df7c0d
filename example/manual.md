# Pump care

Tighten the **6** screws. Open the blue valve.
Wait 5 minutes before you start the pump.
Wait 10 minutes before you start the pump. Wait 2 minutes before you stop the pump.
