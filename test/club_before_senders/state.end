
3231966612 14271 21 2 6043
