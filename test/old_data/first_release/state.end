
380369559 19370 55 2 3244
