Ngọzị Olú
