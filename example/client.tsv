Tighten the 4 screws.	Die 4 Schrauben anziehen.
