# treewalk

Lists each file and folder in some trees exactly once, even if links lead in circles.
