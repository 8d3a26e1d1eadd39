5ְלVֵ¬|x:hְ&¶û¬ֻ0l®‘¾׀†ײ•}Û–יPÞû