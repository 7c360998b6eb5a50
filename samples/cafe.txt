GOOD MORNING
FRESH COFFEE
 HOT SCONES
SOUP AT NOON
TEA AND CAKE
LAST ORDERS
 GOOD NIGHT
