rat
snot
snore
