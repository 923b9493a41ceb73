
228256447 17558 51 2 3244
