3e0bd251c46e5ee1464e8b025f541fd054e4f4b25bc5bca2c11ae8599b7e0e6b  -
