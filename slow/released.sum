e2335d035d6d6d9cac5452f543db4334dae6682ef05620ea1a27dfc75b6a3229  -
