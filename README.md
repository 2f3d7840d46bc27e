# pour

Pours one folder into another without losing any content.
