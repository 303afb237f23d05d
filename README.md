# Backyard Imaging Night
A TCP server that tells an astrophotographer's capture script what to shoot next.
