Open the red valve.	Das rote Ventil öffnen.
