// A monotube shock absorber, for a C program to step through time.
