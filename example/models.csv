model,kind
T14,laptop
U27,monitor
