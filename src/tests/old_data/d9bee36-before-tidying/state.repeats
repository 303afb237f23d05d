¦b
«›’±ÓÀe´4ÈóäùNl¯’«…S©ô Î‹bËh 