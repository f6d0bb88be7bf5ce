08f97718c625c584aaad522a66a40365a19baf4a1c716acdfaf8fecf064db4cf  -
