6f5af63fa64777a361355e0158421b7e40f49c81ca5bd35fbe94247e19416124  -
