tAÀh©Ž¯™’ò!ðc] O§,ò,,‹’ë†{ºÈÐè