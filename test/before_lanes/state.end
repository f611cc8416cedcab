
4181494950 27238 15 2 9327
