.link { white-space: normal; text-align: start }
