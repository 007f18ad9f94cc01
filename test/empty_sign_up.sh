#!/bin/sh
# An empty SIGN_UP has to stop the server too. A scene can't try that, since it takes it for unset.
said=$(SIGN_UP= timeout 30 "$PROGRAM" 2>&1)
[ $? = 2 ] && echo "$said" | grep SIGN_UP
