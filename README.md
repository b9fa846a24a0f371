# Guitar fingering editor

Enter a melody, lock the positions you like, and get tablature that fingers the rest with the least
hand movement.
