# Two flights lead up to the cinema by way of one small landing, and two lead down.
floor ground 0 exit
floor fashion 1
floor cinema 2

landing atrium ground 20 6
landing turn fashion 12 4
landing balcony fashion 12 4
landing foyer cinema 20 6

escalator up1 atrium turn 30
escalator up2 turn foyer 30
escalator down2 foyer balcony 30
escalator down1 balcony atrium 30
