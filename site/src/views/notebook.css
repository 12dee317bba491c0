.link { white-space: nowrap }
