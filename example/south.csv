custodian,Serial no.,model
Ada,SN1,T14
Bo,SN3,U27
Cy,SN4,T14
